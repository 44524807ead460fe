// The page.
import widgets/toasts
import widgets/tooltips
import ./page/help
import ./page/map { CityMap }
import ./page/panel { Panel }

view Page() {
  <main class="dark" on.keydown={help.press(event)}>
    <Panel/>
    <CityMap/>
    <toasts.ToastList/>
    <tooltips.Tooltips/>
  </main>
}
