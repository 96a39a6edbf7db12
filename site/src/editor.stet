// The side panel while the drawing is being edited.
import icons { Icon }
import widgets/menus
import ./editing
import ./job
import ./labels { PartName }
import ./parts { Kind, Part }
import ./paths { Link }
import ./recording { RepairButton }
import ./selection
import ./symbols { Symbol }

pub view Editor() {
  <section class="step">
    <h2>"Add a part"</h2>
    <div class="bin">
      for kind in Kind.all {
        <button class="plain" aria-label="Add a {kind.name}" on.click={editing.add(kind)}>
          <svg viewBox="-34 -34 68 68" aria-hidden="true"><Symbol kind={kind}/></svg>
          {kind.title}
        </button>
      }
    </div>
  </section>
  <section class="step" id="details" tabindex="-1">
    if selection.part is some(part) {
      <PartDetails part={part} key={part.number}/>
    } else {
      <NameField label="Building" name={job.drawn.building} on.rename={job.rename_building(value)}/>
      <p class="muted">"Select a part on the drawing to rename it, link it or remove it."</p>
    }
  </section>
}

view PartDetails(part: Part) {
  live incoming = job.links.filter(link => link.to == part.number)
  live outgoing = job.links.filter(link => link.from == part.number)

  <div class="row">
    <h2>"Part {part.number} · {part.kind.title}"</h2>
    <button class="small ghost end" on.click={editing.remove_selected()}>
      <Icon name={icons.trash_2}/>"Remove part"
    </button>
  </div>
  <NameField label="Name" name={part.name} on.rename={job.rename(part.number, value)}/>
  <ul>
    for link in @incoming key link.from { <LinkRow link={link} words="Fed by" other={link.from}/> }
    for link in @outgoing key link.to { <LinkRow link={link} words="Feeds" other={link.to}/> }
  </ul>
  <div class="row">
    if part.kind.receives() { <LinkMenu number={part.number} is_outgoing={false}/> }
    if part.kind.sends() { <LinkMenu number={part.number} is_outgoing={true}/> }
    <RepairButton subject={:part(part.number)}/>
  </div>
}

// Each key takes effect at once, so nothing is lost if the field goes while it's being typed in.
// It gets no blur then, so it's the next visit that starts a new step for Undo.
view NameField(label: Str, name: Text, on.rename: Text) {
  var typed: Text? = none

  <label>
    {label}
    <input
      maxlength="60"
      autocomplete="off"
      value={@typed else name}
      on.input={
        @typed = value
        on.rename(value)
      }
      on.focus={job.stop_typing()}
      on.blur={@typed = none}
    />
  </label>
}

view LinkRow(link: Link, words: Str, other: Int) {
  <li>
    <span><small>"{words} "</small><PartName number={other}/></span>
    <button
      class="icon small ghost"
      aria-label="Unlink {job.drawn.label(other)}"
      data-tip="Remove this link"
      on.click={job.disconnect(link)}
    >
      <Icon name={icons.unlink}/>
    </button>
  </li>
}

view LinkMenu(number: Int, is_outgoing: Bool) {
  <menus.Menu class="small">
    view label() {
      <Icon name={icons.plus}/> if is_outgoing { "Link to…" } else { "Link from…" }
    }
    for other in job.drawn.parts.values() {
      link = if is_outgoing {
        Link { from: number, to: other.number }
      } else {
        Link { from: other.number, to: number }
      }
      has_terminal = if is_outgoing { other.kind.receives() } else { other.kind.sends() }
      if not has_terminal or other.number == number or job.links.has(link) { continue }
      <menus.MenuItem on.click={editing.connect(link)}>
        <PartName number={other.number}/>
      </menus.MenuItem>
    }
  </menus.Menu>
}
