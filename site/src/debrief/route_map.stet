// The uncovered form, with the tester's route across it.
import extra/zoomable { Zoomable }
import ../rules/exercise { Exercise }
import ./barrier_list { BarrierPins }
import ./form_drawing { FormDrawing }
import ./layout { sheet_height, sheet_width }
import ./replay { Replay }
import ./route_drawing { Legend, RouteLegs, RouteStops }

// `shown` is how many of the steps are drawn.
pub view RouteMap(exercise: Exercise, edit shown: Int) {
  live step = exercise.steps[@shown - 1]

  <section class="route-map" aria-labelledby="map-title">
    <h2 id="map-title">"The form, and where you went"</h2>
    <Legend/>
    <Replay shown={edit @shown} total={exercise.steps.size} heard={@step.heard.text()}/>
    <div class="frame">
      <Zoomable label="The uncovered form" most={4.0}>
        <svg
          viewBox="0 0 {sheet_width} {sheet_height}"
          role="img"
          aria-label="The expense form with your route. The Step slider reads the route out."
        >
          <FormDrawing form={@step.form} planted={exercise.planted}>
            <RouteLegs steps={exercise.steps[..@shown]}/>
          </FormDrawing>
          <RouteStops steps={exercise.steps[..@shown]}/>
          <BarrierPins exercise={exercise}/>
        </svg>
      </Zoomable>
    </div>
  </section>
}
