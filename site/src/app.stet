// The page: a bar of controls, the mill, and a panel beside it.
import widgets/toasts
import widgets/tooltips
import ./inspector { Inspector }
import ./panel { BinCounts, Figures, Pouring, Shortage }
import ./stage { Stage }
import ./toolbar { Toolbar }

view Page() {
  <main class="classroom dark">
    <Toolbar/>
    <Stage/>
    <BinCounts/>
    <aside class="panel">
      <Shortage/>
      <Inspector/>
      <Pouring/>
      <Figures/>
    </aside>
    <toasts.ToastList/>
    <tooltips.Tooltips/>
  </main>
}
