// The page: a bar of controls, the mill, and a panel beside it.
import widgets/toasts
import widgets/tooltips
import ./commands
import ./inspector { Inspector }
import ./panel { BinCounts, Figures, Pouring, Shortage, Unkept }
import ./session
import ./stage { Stage }
import ./toolbar { Hint, Toolbar }
import ./trials { TrialProgress, Trials }

view Page() {
  <main class="classroom dark" on.keydown={commands.hear(event)}>
    <Toolbar/>
    <Hint/>
    <Stage/>
    <BinCounts/>
    <aside class="panel">
      <Unkept/>
      if session.is_in_trial {
        <TrialProgress/>
        <Inspector/>
      } else {
        <Shortage/>
        <Inspector/>
        <Pouring/>
        <Trials/>
        <Figures/>
      }
    </aside>
    <commands.Help/>
    <toasts.ToastList/>
    <tooltips.Tooltips/>
  </main>
}
