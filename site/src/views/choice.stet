// Choosing between tied threads, and the mark that a choice carries.
import ../job
import ../rules/catalog
import ../rules/thread { Thread }
import ../wording { choice_lead }
import ./names { Names }

pub view ChoiceButtons() {
  live options = job.bolt.options(catalog.all)

  if @options.is_empty() { return }

  <div id="options" class="row">
    for thread in @options {
      <button on.click={choose(thread)}>"Choose {thread.name}"</button>
    }
  </div>
}

pub view ChoiceMark(over: [Thread]) {
  if over.is_empty() { return }

  <p class="mark">"{choice_lead} " <Names names={over.map(thread => thread.name)} word="and"/></p>
}

// It's apart from the result, which isn't shown while the key is asking.
pub view SetAsideNotice() {
  chosen = job.bolt.choice else return

  if job.standing_choice is not none { return }

  <div id="set-aside" class="alert warning row" role="status">
    <p>
      "Your choice of {chosen.name} is set aside "
      if job.running.has(chosen) {
        "until there’s a diameter and a pitch, or a snug nut."
      } else {
        "while your readings rule it out."
      }
    </p>
    <TakeBackButton/>
  </div>
}

pub view TakeBackButton() {
  <button class="small" on.click={take_back()}>"Take back my choice"</button>
}

fn choose(thread: Thread) {
  job.choose(thread)
  Window.focus("verdict")
}

fn take_back() {
  job.take_back_choice()
  Window.focus(if job.question is none { "verdict" } else { "question" })
}
