// The page: the sea fills the window, and everything else floats over it.
import widgets/tooltips { Tooltips }
import ./ui/heading { Heading }
import ./ui/sea { Sea }
import ./ui/toolbar { Toolbar }

view Page() {
  <main class="dark">
    <Sea/>
    <Heading/>
    <Toolbar/>
    <Tooltips/>
  </main>
}
