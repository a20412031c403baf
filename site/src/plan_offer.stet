// Offers to find a plan for a missed cue, and shows what was found.
import ./layout { Cue, PanNumber }
import ./planner { Answer }
import ./planning
import ./studio

pub view PlanOffer(number: PanNumber, cue: Cue) {
  live answer = planning.answers.get(number)
  live is_looking = planning.search.running_for(number)

  <div class="plan" role="status" tabindex="-1">
    if @answer is some(answer) {
      <Outcome answer={answer} cue={cue}/>
    } else if @is_looking {
      <p class="row"><span class="spinner" aria-hidden="true"></span>"Looking for a plan…"</p>
    } else {
      <button class="small" on.click={planning.search(number)}>"Find a plan"</button>
    }
  </div>
}

view Outcome(answer: Answer, cue: Cue) {
  match answer {
    :found(plan) => {
      <ul aria-label="The plan">
        for i, change in plan.changes key i { <li>{change.label()}</li> }
      </ul>
      <button class="primary small" on.click={studio.use_plan(plan)}>"Use this plan"</button>
    }
    :would_miss_another => <p>"Every plan for beat {cue} would miss another cue."</p>
    :no_plan | :no_water => {
      <p>"Found no plan for beat {cue}."</p>
      if answer is :no_water { <p>"No water reaches this pan."</p> }
    }
  }
}
