// The searches for plans, and their answers, which last until the layout changes.
import worker
import ./layout { PanNumber }
import ./planner { Answer, find_plan }
import ./studio

pub var answers = Map<PanNumber, Answer>()

pub action search(number: PanNumber) {
  skip if running for number

  layout = copy studio.layout
  from_worker = await worker.run(() => find_plan(layout, number))

  // There's no worker if the page went offline before its script was loaded.
  @answers[number] = from_worker else find_plan(layout, number)
}

task withdraw {
  loop {
    seen = copy studio.layout
    await until studio.layout != seen
    search.stop()
    @answers = Map()
  }
}
