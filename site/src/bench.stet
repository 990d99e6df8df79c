// The column beside the draft, with the brushes.
import icons { Icon }
import ./maker
import ./making/draft { Paint }
import ./wording

pub view Bench() {
  <aside class="bench">
    <p class="remark" aria-live="polite">
      if not maker.refusal.is_empty() {
        <strong>{maker.refusal}</strong>
      } else if maker.findings is some(found) {
        {wording.finding(maker.draft.cave, maker.draft.cave, found)}
      } else {
        "Click or drag to paint. Point at roof to see what holds it up."
      }
    </p>
    <Brushes/>
    <div class="row">
      <button on.click={maker.copy_cave_in_play()}>"Copy the cave in play"</button>
      <button on.click={maker.clear()}>"Clear"</button>
    </div>
    if maker.is_unsaved {
      <p class="unsaved" role="alert">"The draft couldn't be saved, so a reload would lose this."</p>
    }
  </aside>
}

fn label_of(paint: Paint?) -> Str { paint?.label else "Just look" }

view Brushes() {
  <div class="brushes" role="radiogroup" aria-label="Brush">
    for paint in Paint.all { <Choice paint={paint}/> }
    <Choice paint={none}/>
  </div>
}

view Choice(paint: Paint?) {
  <label class="paint-{paint?.name else "none"}" title={label_of(paint)}>
    <input type="radio" name="brush" checked={maker.paint == paint} on.change={maker.choose(paint)}/>
    <span class="mark" aria-hidden="true">
      match paint {
        none => <Icon name={icons.eye}/>
        some(:rock | :floor) => {}
        some(:thin) => "1"
        some(:medium) => "2"
        some(:thick) => "3"
        some(:skylight) => <Icon name={icons.sun}/>
        some(:pillar) => "P"
        some(:cracked_pillar) => "C"
        some(:fern) => <Icon name={icons.sprout}/>
        some(:roost) => <Icon name={icons.moon}/>
        some(:low_rubble) => "+1"
        some(:high_rubble) => "+2"
      }
    </span>
    <span class="name">{label_of(paint)}</span>
  </label>
}
