// The figures beside the wall, and the choice of what the water is counted in.
import storage
import ./motion/garden { flower_count }
import ./units { Unit }
import ./workshop

live choice = storage.slot("unit", Unit.ml)
pub live unit = @choice.value

// A tab that's frozen in the background doesn't hear another one switch.
task catch_up_on_return {
  loop {
    await Window.wait_for(["visibilitychange"])
    @choice.read_again()
  }
}

pub view Meters() {
  live jets = workshop.fountain.jets.sorted_by(jet => workshop.fountain.point_of(jet.spot).x)
  live running = @jets.filter(jet => jet.amount.ml > 0)
  live blooming = workshop.watered.count(is_wet => is_wet)
  live supplied = workshop.fountain.supplied

  <section class="meters" aria-label="The water">
    <p class="total"><strong>"{@unit.figure(@supplied)}"</strong>" {@unit.words(@supplied)}"</p>
    <UnitSwitch/>
    <div class="shares" aria-hidden="true">
      for index, jet in @running key index {
        <i class="share-{jet.prick.hole.name}" style.flex-grow="{jet.amount.ml}"></i>
      }
    </div>
    <dl>
      <div><dt>"Jets running"</dt><dd>"{@running.size} of {@jets.size}"</dd></div>
      <div><dt>"Flowers watered"</dt><dd>"{@blooming} of {flower_count}"</dd></div>
    </dl>
  </section>
}

view UnitSwitch() {
  <fieldset class="units" aria-label="Count the water in">
    for offered in Unit.all {
      <label>
        <input
          type="radio"
          name="unit"
          checked={offered == @unit}
          on.change={@choice.set(offered)}
        />
        {offered.label}
      </label>
    }
  </fieldset>
}
