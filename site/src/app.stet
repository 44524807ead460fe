// The page.
import ./page/map { CityMap }

view Page() {
  <main class="dark">
    <CityMap/>
  </main>
}
