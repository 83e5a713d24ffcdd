// The page: a bar of controls, the mill, and a panel beside it.
import widgets/toasts
import widgets/tooltips
import ./commands
import ./inspector { Inspector }
import ./panel { BinCounts, Figures, Pouring, Shortage, Unkept }
import ./results { Fates }
import ./session
import ./stage { Stage }
import ./toolbar { Hint, Toolbar }
import ./trials { TrialPanel, Trials }

view Page() {
  <main class="classroom dark" on.keydown={commands.hear(event)}>
    <Toolbar/>
    <Hint/>
    <Stage/>
    <BinCounts/>
    <aside class="panel">
      <Unkept/>
      if session.is_in_trial {
        <TrialPanel/>
        <Inspector/>
        if session.outcome is some(outcome) { <Fates fates={outcome.fates}/> }
      } else {
        <Shortage/>
        <Inspector/>
        <Pouring/>
        <Trials/>
        <Figures/>
      }
    </aside>
    <commands.Help/>
    <toasts.ToastList/>
    <tooltips.Tooltips/>
  </main>
}
