// A chart of both sides of the towel as if it lay flat, with each face's list of stains.
import ../rules/grid { Area, Spot }
import ../rules/lay { Cloth, Face, Side }
import ../rules/towel { Mark }
import ../state/game
import ../state/hand
import ../words

pub view Chart() {
  live towel = game.service.towel

  <section class="chart paper" class.banquet={game.is_banquet} aria-label="Stain chart">
    <h2>
      "Stain chart "
      <small class="clean">"{@towel.clean_faces()} of {2 * @towel.cloth.squares()} clean"</small>
    </h2>
    if game.is_banquet { <WetSauces/> }
    <div class="maps">
      for side in Side.all { <SideMap cloth={@towel.cloth} side={side}/> }
    </div>
    <ul class="key">
      <li><span class="cell on-top"></span>"on top"</li>
      <li><span class="cell at-risk"></span>"would stain"</li>
      <li><i></i>"wet"</li>
      <li><i class="dry"></i>"dry"</li>
    </ul>
    <Inspection/>
  </section>
}

view WetSauces() {
  live lines = words.wet_sauces(game.service)

  <div class="wet-sauces" role="status">
    for line in @lines { <p>{line}</p> }
    if @lines.is_empty() { <p>"Nothing on the towel is wet."</p> }
  </div>
}

// The back is shown as it looks when the towel is turned over, with its columns reversed.
fn face_at(cloth: Cloth, side: Side, spot: Spot) -> Face {
  column = if side == :front { spot.x } else { cloth.columns - 1 - spot.x }
  Face { square: spot.y * cloth.columns + column, side }
}

view SideMap(cloth: Cloth, side: Side) {
  // Tab stops at one cell of each map, and the arrow keys reach the rest.
  var cursor = Spot { x: 0, y: 0 }
  live area = Area.at(Spot { x: 0, y: 0 }, cloth.columns, cloth.rows)

  fn step(right: Int, down: Int) {
    next = Spot { x: @cursor.x + right, y: @cursor.y + down }
    if @area.has(next) {
      Window.focus("cell-{side.name}-{face_at(cloth, side, next).square}")
    }
  }

  <div
    class="map {side.name}"
    role="toolbar"
    aria-label="The {side.name}"
    style.--columns={cloth.columns}
    on.keydown.left.prevent={step(-1, 0)}
    on.keydown.right.prevent={step(1, 0)}
    on.keydown.up.prevent={step(0, -1)}
    on.keydown.down.prevent={step(0, 1)}
  >
    <b class="side-name">{side.name}</b>
    for x in 0..cloth.columns {
      <small>
        {cloth.square_name(face_at(cloth, side, Spot { x, y: 0 }).square).first_bytes(1)}
      </small>
    }
    for spot in @area.spots() key (spot.x, spot.y) {
      if spot.x == 0 { <small class="row-name">{spot.y + 1}</small> }
      <Cell
        face={face_at(cloth, side, spot)}
        is_tab_stop={spot == @cursor}
        on.visit={@cursor = spot}
      />
    }
  </div>
}

view Cell(face: Face, is_tab_stop: Bool, on.visit) {
  live towel = game.service.towel
  live marks = @towel.marks_by_ticket(face)

  fn visit() {
    hand.inspect(face)
    on.visit()
  }

  <button
    id="cell-{face.side.name}-{face.square}"
    class="plain cell"
    class.on-top={@towel.lay.is_on_top(face)}
    class.at-risk={hand.at_risk.has(face)}
    class.inspected={hand.inspected == face}
    tabindex={if is_tab_stop { 0 } else { -1 }}
    aria-label="{@towel.cloth.name_of(face)}: {words.stains_of(@marks, @towel)}"
    on.pointerenter={hand.inspect(face)}
    on.focus={visit()}
    on.click={visit()}
  >
    for mark in @marks key mark.stain.ticket { <Dot mark={mark}/> }
  </button>
}

view Dot(mark: Mark) {
  <i class.dry={not game.service.towel.is_wet(mark.stain)} style.color={mark.stain.mess.color}></i>
}

view Inspection() {
  live towel = game.service.towel
  live longest = @towel.cloth.faces().map(face => @towel.marks_by_ticket(face).size).max() else 0

  <div class="inspection" style.--lines={@longest}>
    if hand.inspected is some(face) {
      marks = @towel.marks_by_ticket(face)
      <h3>
        {@towel.cloth.name_of(face)} if marks.is_empty() { " is clean" }
      </h3>
      <ul>
        for mark in marks key mark.stain.ticket {
          <li>
            <Dot mark={mark}/>
            if @towel.has_dried(mark.stain) { <span class="sr-only">"dried "</span> }
            {words.story_of(mark)}
          </li>
        }
      </ul>
    } else {
      <p>"Point at any square to read its stains."</p>
    }
  </div>
}
