// The picture of the quay, with its controls.
import ../state/planner
import ../state/viewing { Lens }
import ./handles { Handles }
import ./heaps { Heaps }
import ./legend { Legend }
import ./markers { GroundMarks }
import ./scenery { Scenery }

pub view Stage() {
  live arriving = planner.plan.cargoes.filter(cargo => cargo.arrives == viewing.day)

  <section class="stage" aria-label="The quay">
    <div class="tools">
      <div class="segmented" role="group" aria-label="What to show">
        for lens in Lens.all {
          <button aria-pressed={viewing.lens == lens} on.click={viewing.set_lens(lens)}>
            {lens.label}
          </button>
        }
      </div>
      <div class="segmented end" role="group" aria-label="Angle">
        <button aria-pressed={viewing.is_tilted} on.click={viewing.set_tilted(true)}>"3D"</button>
        <button aria-pressed={not viewing.is_tilted} on.click={viewing.set_tilted(false)}>
          "Plan"
        </button>
      </div>
    </div>
    <div class="picture">
      <Scenery camera={viewing.camera} yard={planner.plan.yard} arriving={@arriving}>
        <GroundMarks/>
      </Scenery>
      <Heaps/>
      <Handles/>
    </div>
    <Legend/>
  </section>
}
