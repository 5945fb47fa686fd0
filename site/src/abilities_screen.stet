// The team's list of the abilities that steps demand and participants tick.
import icons { Icon }
import widgets/dialog
import ../../src/abilities
import ../../src/state { Ability, Topic }
import ./layout { CatalogLinks, FormButtons, Empty, Field, Shell, TextField }

view AbilitiesScreen() at "/abilities" in Shell {
  live all = await Server.abilities.list()
  var is_adding = false

  <title>"Abilities"</title>
  <header>
    <hgroup>
      <h1>"Abilities"</h1>
      <p>"What a step can demand. Participants tick the ones that they have."</p>
    </hgroup>
    <button class="primary" on.click={@is_adding = true}>
      <Icon name={icons.plus}/>
      "Add an ability"
    </button>
  </header>
  <CatalogLinks/>
  if @all.is_empty() {
    <Empty title="No abilities yet">"Add one, such as “Hear a phone call”."</Empty>
  }
  for topic in Topic.all if @all.any(ability => ability.topic == topic) key topic {
    <section>
      <h2>{topic.label}</h2>
      <ul class="list">
        for ability in @all if ability.topic == topic { <AbilityRow ability={ability}/> }
      </ul>
    </section>
  }
  if @is_adding { <NewAbilityDialog on.close={@is_adding = false}/> }
}

view AbilityRow(ability: Ability) {
  <li>
    <div><strong>{ability.wording}</strong> <small>{ability.hint}</small></div>
    <button
      class="ghost small"
      aria-label="Delete {ability.wording}"
      on.click={
        if await dialog.confirm(
          "Delete “{ability.wording}”?",
          accept: "Delete",
          is_destructive: true,
        ) {
          await Server.abilities.delete(ability.id)
        }
      }
    >
      "Delete"
    </button>
  </li>
}

view NewAbilityDialog(on.close) {
  <dialog.Dialog aria-label="Add an ability" on.close={on.close()}>
    <form
      on.submit={
        _ = await Server.abilities.add(form)
        on.close()
      }
    >
      <h2>"Add an ability"</h2>
      <Field label="I can…" name="wording" placeholder="Hear a phone call" required autofocus/>
      <TextField label="An example or a hint (optional)" name="hint"/>
      <label>
        "Topic"
        <select name="topic">
          for topic in Topic.all { <option value={topic.name}>{topic.label}</option> }
        </select>
      </label>
      <p class="muted">
        "It can't be reworded later, since that would change what people have answered."
      </p>
      <FormButtons accept="Add" on.cancel={on.close()}/>
    </form>
  </dialog.Dialog>
}
