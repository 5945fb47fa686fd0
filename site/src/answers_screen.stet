// Where a participant ticks what they can do.
import editing { Draft }
import icons { Icon }
import router
import widgets/dialog
import widgets/toasts
import ../../src/answers { Questions }
import ../../src/state { Topic }
import ./layout { Empty, Shell }

view AnswersScreen() at "/answers" in Shell {
  live questions = await Server.answers.questions()

  <title>"What can you do?"</title>
  <hgroup>
    <h1>"What can you do?"</h1>
    <p>
      "Tick each thing that you can do by yourself, using any aids that you usually use. If you aren't sure, leave it unticked."
    </p>
  </hgroup>
  <p class="privacy">
    <Icon name={icons.lock}/>
    "The accessibility team can see your answers. Other participants never can."
  </p>
  if @questions.abilities.is_empty() {
    <Empty title="There are no questions yet">"The team is still writing them."</Empty>
  } else {
    <AnswersForm questions={@questions}/>
  }
  if @questions.has_profile { <DeleteAnswers/> }
}

view AnswersForm(questions: Questions) {
  var draft = Draft.of(questions.ticked)

  // A question that's added now waits for their next visit. Otherwise it could appear unticked in a
  // part that they've passed, and be saved as something that they can't do.
  var first_ids = questions.abilities.map(ability => ability.id)
  live asked = questions.abilities.filter(ability => @first_ids.has(ability.id))
  live shown = @asked.map(ability => ability.id)

  // A question is only marked as new beside one that they've answered. So unlike
  // `Profile.has_answered`, this leaves out the questions that have been deleted.
  live has_answer_on_form = questions.unasked.size < questions.abilities.size

  // These answers shouldn't stay behind on a shared computer.
  <form
    data-never-store=""
    edits={edit @draft}
    key={1}
    on.submit={
      await Server.answers.save(@shown, form)
      toasts.show("Your answers are saved.", kind: :success)
      router.push("/")
    }
  >
    <div class="row">
      <button type="button" on.click={@draft.set(@shown)}>"Tick everything"</button>
      <span class="muted">"Then untick what you can't do."</span>
    </div>
    for topic in Topic.all if @asked.any(it => it.topic == topic) key topic {
      <fieldset class="choices">
        <legend>"{topic.label}: I can…"</legend>
        for ability in @asked if ability.topic == topic {
          <label class="choice">
            <input type="checkbox" value={ability.id} checked={edit @draft}/>
            <span>{ability.wording} <small>{ability.hint}</small></span>
            if @has_answer_on_form and questions.unasked.has(ability.id) {
              <span class="badge warning">"New"</span>
            }
          </label>
        }
      </fieldset>
    }
    <footer><button class="primary">"Save and see my methods"</button></footer>
  </form>
}

view DeleteAnswers() {
  fn delete() {
    detail = "Your reports and any request for more time go too. An extension that you have stays."
    if await dialog.confirm(
      "Delete your answers?",
      detail: detail,
      accept: "Delete",
      is_destructive: true,
    ) {
      await Server.answers.delete_all()
      toasts.show("Your answers have been deleted.")
      router.push("/")
    }
  }

  <section>
    <h2>"Changed your mind?"</h2>
    <p>"You can take back everything that you've told the team."</p>
    <div><button on.click={await delete()}>"Delete my answers"</button></div>
  </section>
}
