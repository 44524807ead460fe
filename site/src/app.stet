// The page.
import widgets/toasts
import widgets/tooltips
import ./page/map { CityMap }
import ./page/panel { Panel }

view Page() {
  <main class="dark">
    <Panel/>
    <CityMap/>
    <toasts.ToastList/>
    <tooltips.Tooltips/>
  </main>
}
