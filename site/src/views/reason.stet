// Once there's a diameter and a pitch, a further question needs explaining.
import ../job
import ../rules/bench { Question }
import ../wording { either }

// `answering` is what the form is set to record. The key's question can change under an open form,
// so this says nothing unless the two agree.
pub view Reason(answering: Question) {
  if job.question != answering or not (job.evidence.has_diameter() and job.evidence.has_pitch()) {
    return
  }

  help = match answering {
    :diameter(tool) | :ridges(tool) => "A reading by {tool.name}"
    :leaf => "The gauge"
    :trial(nut) => "Your {nut.name} nut"
  }

  aim = if job.running.size == 1 { "confirm it" } else { "tell them apart" }

  <p class="muted">"So far, your readings leave {either(job.running)}. {help} may {aim}."</p>
}
