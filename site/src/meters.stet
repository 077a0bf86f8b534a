// The figures beside the wall.
import ./motion/garden { flower_count }
import ./workshop

pub view Meters() {
  live jets = workshop.fountain.jets.sorted_by(jet => workshop.fountain.point_of(jet.spot).x)
  live running = @jets.filter(jet => jet.rate > 0)
  live blooming = workshop.watered.count(is_wet => is_wet)

  <section class="meters" aria-label="The water">
    <p class="total"><strong>"{workshop.fountain.supplied}"</strong>" mL a second"</p>
    <div class="shares" aria-hidden="true">
      for index, jet in @running key index {
        <i class="share-{jet.prick.hole.name}" style.flex-grow="{jet.rate}"></i>
      }
    </div>
    <dl>
      <div><dt>"Jets running"</dt><dd>"{@running.size} of {@jets.size}"</dd></div>
      <div><dt>"Flowers watered"</dt><dd>"{@blooming} of {flower_count}"</dd></div>
    </dl>
  </section>
}
