// The column beside the draft, with the verdict and the brushes.
import browser
import icons { Icon }
import widgets/dialog
import widgets/toasts
import ./aim
import ./attempt { Attempt }
import ./editor
import ./judge
import ./link
import ./maker
import ./making/code
import ./making/draft { Brush, longest_name, most_strikes, nameless }
import ./play
import ./wording

pub view Bench() {
  <aside class="bench">
    <div class="ruling">
      <Verdict/>
      // If the button goes while it has the focus, that falls to this element, which hands it on.
      <div tabindex="-1" on.focus={document.element("canvas#draft").focus(prevent_scroll: true)}>
        if judge.has_loose_roof {
          <button on.click={editor.apply(:let_fall)}>"Let them fall"</button>
        }
      </div>
    </div>
    <div class="remarks" aria-live="polite">
      <p class="refusal">
        if editor.was_refused_a_pillar { "A cave can have ten pillars at most." }
      </p>
      if editor.is_unsaved { <p class="unsaved">"The draft couldn't be saved."</p> }
      <p class="remark">
        if aim.findings is some(found) {
          {wording.finding(editor.draft.cave, editor.draft.cave, found)}
        } else {
          "Drag to paint, or point at roof to see what holds it up."
        }
      </p>
    </div>
    <Brushes/>
    <Offers/>
    <Particulars/>
    <div class="row">
      <button on.click={editor.apply(:copy_in(editor.cave_in_play()))}>
        "Copy the cave in play"
      </button>
      <button on.click={editor.apply(:clear)}>"Clear"</button>
    </div>
  </aside>
}

view Verdict() {
  <div class="judgment" role="status">
    <p class="verdict" class.good={judge.has_answer} class.pending={judge.verdict is none}>
      {judge.verdict?.sentence() else "Searching for answers…"}
    </p>
    if judge.answer is some(pillars) {
      <p class="answer">{pillars.map(spot => editor.draft.cave.letter_of(spot)).join(", ")}</p>
    }
  </div>
}

fn play_draft() {
  play.enter(Attempt.begin(:made(code.write(editor.draft))) else panic("the draft has an answer"))
  maker.close()
}

view Offers() {
  var uncopied: Text? = none

  fn copy_link() {
    address = link.to(editor.draft)
    if await Clipboard.write(address) {
      toasts.show("Link copied.", kind: :success)
    } else {
      @uncopied = address
    }
  }

  <div class="row offers">
    <button disabled={not judge.has_answer} on.click={judge.show_answer()}>"Show answer"</button>
    <button class="primary" disabled={not judge.has_answer} on.click={play_draft()}>
      "Play it"
    </button>
    <button disabled={not judge.has_answer} on.click={await copy_link()}>"Copy link"</button>
  </div>
  if @uncopied is some(address) {
    <LinkToCopy address={address} on.close={@uncopied = none}/>
  }
}

view LinkToCopy(address: Str, on.close) {
  <dialog.Dialog class="uncopied" aria-label="Copy the link by hand" on.close={on.close()}>
    <label>
      "The browser wouldn't copy the link, so here it is."
      <input readonly autofocus value={address} on.mount={element.select()}/>
    </label>
    <footer><button on.click={on.close()}>"Close"</button></footer>
  </dialog.Dialog>
}

// The name goes to the field as plain text, so that the handler hears one that's too long and cuts
// it. The field's own maxlength would count an emoji as two characters.
view Particulars() {
  name: Text = editor.draft.name

  <div class="particulars">
    <label>
      "Name"
      <input
        autocomplete="off"
        placeholder={nameless}
        value={name}
        on.input={editor.apply(:rename(value.first_chars(longest_name)))}
      />
    </label>
    <label>
      "Strikes"
      <select value={editor.draft.strikes_allowed} on.change={editor.apply(:allow_strikes(value))}>
        for count in 1..=most_strikes { <option value={count}>"{count}"</option> }
      </select>
    </label>
  </div>
}

fn label_of(brush: Brush?) -> Str { brush?.label else "Just look" }

view Brushes() {
  <div class="brushes" role="radiogroup" aria-label="Brush">
    for brush in Brush.all { <Choice brush={brush}/> }
    <Choice brush={none}/>
  </div>
}

view Choice(brush: Brush?) {
  <label class="paint-{brush?.name else "none"}" title={label_of(brush)}>
    <input
      type="radio"
      name="brush"
      checked={maker.brush == brush}
      on.change={maker.choose(brush)}
    />
    <span class="mark" aria-hidden="true">
      match brush {
        none => <Icon name={icons.eye}/>
        some(:rock | :floor) => {}
        some(:thin) => "1"
        some(:medium) => "2"
        some(:thick) => "3"
        some(:skylight) => <Icon name={icons.sun}/>
        some(:pillar) => "P"
        some(:cracked_pillar) => "C"
        some(:fern) => <Icon name={icons.sprout}/>
        some(:roost) => <Icon name={icons.moon}/>
        some(:low_rubble) => "+1"
        some(:high_rubble) => "+2"
      }
    </span>
    <span class="name">{label_of(brush)}</span>
  </label>
}
