// The page: a bar of controls, the mill, and a panel beside it.
import widgets/toasts
import widgets/tooltips
import ./commands
import ./inspector { Inspector }
import ./panel { BinCounts, Figures, Pouring, Shortage, Unkept }
import ./results { Fates }
import ./stage { Stage }
import ./toolbar { Hint, Toolbar }
import ./trial_run
import ./trials { TrialPanel, Trials }

view Page() {
  <main class="classroom dark" on.keydown={commands.hear(event)}>
    <Toolbar/>
    <Hint/>
    <Stage/>
    <BinCounts/>
    <aside class="panel">
      <Unkept/>
      if trial_run.is_on {
        <TrialPanel/>
        <Inspector/>
        if trial_run.outcome is some(outcome) { <Fates fates={outcome.fates}/> }
      } else {
        <Shortage/>
        <Inspector/>
        <Pouring/>
        <Trials/>
        <Figures/>
      }
    </aside>
    <commands.Help/>
    <toasts.ToastList/>
    <tooltips.Tooltips/>
  </main>
}
