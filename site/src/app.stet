// A game in which the player pauses an office's mail to break up a reply-all storm.
import ./floor { Floor }
import ./office { Office }
import ./week { Day }

var day = Day.monday
live office = Office(@day.plan())

view Page() {
  <div class="page light">
    <header>
      <h1>"Please Stop Replying All"</h1>
      <nav aria-label="Days">
        for day in Day.all {
          <button aria-current={if day == @day { "true" } else { "false" }} on.click={@day = day}>
            {day.title}
          </button>
        }
      </nav>
    </header>
    <main><Floor office={@office}/></main>
  </div>
}
