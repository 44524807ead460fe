// The page.
import widgets/tooltips
import ./page/map { CityMap }
import ./page/panel { Panel }

view Page() {
  <main class="dark">
    <Panel/>
    <CityMap/>
    <tooltips.Tooltips/>
  </main>
}
