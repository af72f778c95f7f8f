// The lessons, along the top of the picture, and what's said about each.
import widgets/tabs
import ../controls
import ../lessons { Lesson }

pub view LessonBar() {
  <tabs.Tabs
    id="lessons"
    class="lessons"
    aria-label="Lessons"
    items={Lesson.all}
    selected={controls.lesson}
    on.select={controls.turn_to(value)}
  >
    view label(lesson) { {lesson.title} }
  </tabs.Tabs>
}

pub view LessonText() {
  <tabs.Panel id="lessons" class="lesson">
    <p>
      {controls.lesson.story()}" "
      <button class="link" on.click={controls.start_over()}>"Start over"</button>
    </p>
  </tabs.Panel>
}
