import ./bench { Bench }
import ./shop_window { ShopWindow }

view Page() {
  <main class="dark">
    <h1><small>"Fix the"</small>" Television Tower"</h1>
    <ShopWindow/>
    <Bench/>
  </main>
}
