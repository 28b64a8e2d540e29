// The panel that replays the year.
import ../editing
import ../rules/market { Story }
import ./chart { Chart, Legend }
import ./day_picker { DayButtons }
import ./scores { Scores }

pub view Year() {
  <section class="panel year" aria-label="The year">
    <header>
      <hgroup>
        <h2>"A made-up year of calls"</h2>
        <p>{editing.story.summary}</p>
      </hgroup>
      <div class="segmented" role="group" aria-label="Made-up year">
        for story in Story.all {
          <button aria-pressed={story == editing.story} on.click={editing.choose_story(story)}>
            {story.label}
          </button>
        }
      </div>
    </header>
    <Scores/>
    <Chart/>
    <footer><Legend/><DayButtons/></footer>
  </section>
}
