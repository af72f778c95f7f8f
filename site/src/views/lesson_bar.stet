// The lessons, along the top of the picture, and what's said about each.
import widgets/tabs
import ../controls
import ../lessons { Lesson }

pub view LessonBar() {
  <tabs.Tabs
    id="lessons"
    class="lessons"
    aria-label="Lessons"
    items={Lesson.all}
    selected={controls.lesson}
    on.select={controls.begin(value)}
  >
    view label(lesson) { {lesson.title} }
  </tabs.Tabs>
}

pub view LessonText() {
  <tabs.Panel id="lessons" class="lesson">
    <p>
      {story(controls.lesson)}" "
      <button class="link" on.click={controls.begin(controls.lesson)}>"Start over"</button>
    </p>
  </tabs.Panel>
}

fn story(lesson: Lesson) -> Str {
  match lesson {
    :wet_deck => "Just 400 t of water, shin deep, runs to the low side and holds her there. Draw walls on the deck to steady her."
    :full_tank => "The same 400 t on the same sea, in a full tank. It has nowhere to run, so she hardly notices. Cut the tank open and see."
    :partitions => "The same 400 t on deck, split into four lanes. Each can only run a little way. Cut gaps, and see how many she can spare."
    :roll_tank => "The water in this U swings a quarter of a beat behind the ship, and pushes against her roll. Wall off the duct, or change the period."
    :loose_cargo =>
      "The swell keeps time with her roll, and nothing is lashed. Act before the tankers skid."
    :fire_drill => "The sprinklers are pouring 15 t a second, and she has about a minute. Keep them running, and keep her afloat."
    :empty_ship => "She's yours. Can you build a tank that calms her in an 8 second swell? One that's hung high works best."
  }
}
