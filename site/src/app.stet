// The page: a bar of controls, the mill, and a panel beside it.
import widgets/toasts
import widgets/tooltips
import ./commands
import ./inspector { Inspector }
import ./panel { BinCounts, Figures, Pouring, Shortage, Unkept }
import ./stage { Stage }
import ./toolbar { Hint, Toolbar }

view Page() {
  <main class="classroom dark" on.keydown={commands.hear(event)}>
    <Toolbar/>
    <Hint/>
    <Stage/>
    <BinCounts/>
    <aside class="panel">
      <Unkept/>
      <Shortage/>
      <Inspector/>
      <Pouring/>
      <Figures/>
    </aside>
    <commands.Help/>
    <toasts.ToastList/>
    <tooltips.Tooltips/>
  </main>
}
