// The uncovered form.
import extra/zoomable { Zoomable }
import ../rules/exercise { Exercise }
import ./form_drawing { FormDrawing }
import ./layout { sheet_height, sheet_width }

pub view RouteMap(exercise: Exercise) {
  <section class="route-map" aria-labelledby="map-title">
    <h2 id="map-title">"The form you couldn't see"</h2>
    <div class="frame">
      <Zoomable label="The uncovered form" most={4.0}>
        <svg viewBox="0 0 {sheet_width} {sheet_height}" role="img" aria-label="The expense form">
          <FormDrawing form={exercise.now().form} planted={exercise.planted}/>
        </svg>
      </Zoomable>
    </div>
  </section>
}
