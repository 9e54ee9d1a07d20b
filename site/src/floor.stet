// The picture of the whole office.
import ./desk { Desk }
import ./envelopes { Mail }
import ./geometry
import ./office { Office }
import ./plan { Rug }

pub view Floor(office: Office, tick_fraction: F64, keeps_names_clear: Bool) {
  plan = office.plan

  <svg
    class="floor"
    viewBox="0 0 {geometry.floor_width(plan)} {geometry.floor_height(plan)}"
    role="img"
    aria-label="An office of {plan.seats.size} desks, on {plan.rugs.size} overlapping mailing lists"
  >
    for index, rug in plan.rugs key index { <ListRug rug={rug} index={index}/> }
    for index, rug in plan.rugs key index { <ListLabel rug={rug} index={index}/> }
    for desk, worker in office.workers key desk {
      place = geometry.desk_at(plan, desk)
      <g transform="translate({place.x} {place.y})">
        <Desk worker={worker} is_away={worker.is_away(office.post.now)}/>
      </g>
    }
    <Mail office={office} fraction={tick_fraction} keeps_names_clear={keeps_names_clear}/>
  </svg>
}

view ListRug(rug: Rug, index: Size) {
  area = geometry.rug_area(rug, index)

  <rect
    class="rug list-{index}"
    x={area.x}
    y={area.y}
    width={area.width}
    height={area.height}
    rx="24"
  />
}

// Each list's label has a corner of its own. Those at the top stand above the first row's shouts.
view ListLabel(rug: Rug, index: Size) {
  area = geometry.rug_area(rug, index)
  x = if index % 2 == 0 { area.x + 78.0 } else { area.x + area.width - 78.0 }
  y = if index < 2 { geometry.row_top(rug.top) - 9.0 } else { area.y + area.height + 6.0 }

  <g class="label list-{index}" transform="translate({x} {y})">
    <rect x="-54" y="-11" width="108" height="22" rx="11"/>
    <text y="5">"{rug.address}@"</text>
  </g>
}
