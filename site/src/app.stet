import widgets/dialog
import widgets/toasts
import ./copying { BrowserCopier, Copier }
import ./job
import ./views/bench_card { BenchCard }
import ./views/bolt_card { BoltCard }
import ./views/choice { SetAsideNotice }
import ./views/head_card { HeadCard }
import ./views/keep_card { KeepCard }
import ./views/list_card { ListCard }
import ./views/lookalikes_card { LookalikesCard }
import ./views/pictures { Bolt }
import ./views/put_down
import ./views/question_card { QuestionCard }
import ./views/running_card { RunningCard }
import ./views/verdict_card { VerdictCard }

with Copier = BrowserCopier {}

view Page() {
  <div>
    <Banner/>
    <main class.answered={job.own_thread is not none}>
      if job.is_example { <ExampleNotice/> }
      <div class="stack">
        <BenchCard/>
        if job.is_bench_ready { <QuestionCard/> }
        if job.is_bench_ready or not job.evidence.readings.is_empty() or job.kept_as is not none {
          <BoltCard/>
          <HeadCard/>
          <KeepCard/>
        }
        if job.own_thread is not none { <RunningCard/> }
      </div>
      <div class="stack">
        <SetAsideNotice/>
        <VerdictCard/>
        if job.own_thread is some(own) {
          <LookalikesCard key={own.name} own={own}/>
        } else {
          <RunningCard/>
        }
        <ListCard/>
      </div>
    </main>
    <footer>
      "An inch is exactly 25.4 mm. Turns and grip are estimates, from ordinary makers’ tolerances. "
      "For brakes, steering or lifting, get the part that the machine’s maker specifies."
    </footer>
    <toasts.ToastList/>
    <dialog.ConfirmDialog/>
  </div>
}

view Banner() {
  <header>
    <div class="banner">
      <hgroup>
        <h1>"Name That Screw Thread"</h1>
        <p>
          "Identify an unmarked bolt with whatever is on your bench, "
          "and steer clear of the near matches that strip."
        </p>
        if not job.kept.is_empty() {
          <p>
            <a href="#list">"Your shopping list: {job.kept.size.with_noun("bolt", "bolts")}"</a>
          </p>
        }
      </hgroup>
      <svg viewBox="0 -52 340 104" aria-hidden="true"><Bolt/></svg>
    </div>
  </header>
}

view ExampleNotice() {
  <div class="example row">
    <span>"This is an example: a bolt that measures like an M8, and isn’t one."</span>
    <button class="primary end" on.click={put_down.start_new_bolt()}>
      "Identify your own bolt"
    </button>
  </div>
}
