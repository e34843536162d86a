// The measurements that the owner enters.
import ../editor { change }
import ../rules/belt { Direction, LinkLength, Minutes, PlateCount, PlateGap, PlateSize, Speed }
import ../rules/plan { AisleWidth, CounterDepth, RoomSide, SeatWidth, most_doors, most_pillars }
import ./field { NumberField, limits }

pub view BeltSettings() {
  live belt = editor.plan.belt
  live route = editor.plan.route

  <section class="panel" aria-labelledby="belt-heading">
    <h2 id="belt-heading">"Belt and plates"</h2>
    <div class="fields">
      <NumberField
        label="Plate size"
        within={limits<PlateSize>}
        value={@belt.plate}
        on.change={change(it => it.belt.plate = value)}
      />
      <NumberField
        label="Least gap"
        within={limits<PlateGap>}
        value={@belt.gap}
        on.change={change(it => it.belt.gap = value)}
      />
      <NumberField
        label="Link length"
        within={limits<LinkLength>}
        value={@belt.link}
        on.change={change(it => it.belt.link = value)}
      />
      <NumberField
        label="Belt speed"
        unit="mm/s"
        within={limits<Speed>}
        value={@belt.speed}
        on.change={change(it => it.belt.speed = value)}
      />
      <NumberField
        label="Fresh for"
        unit="min"
        within={limits<Minutes>}
        value={@belt.fresh_for}
        on.change={change(it => it.belt.fresh_for = value)}
      />
      <label class="field">
        <span>"Direction"</span>
        <select value={@belt.direction} on.change={change(it => it.belt.direction = value)}>
          <option value={Direction.clockwise.name}>"Clockwise"</option>
          <option value={Direction.anticlockwise.name}>"Anticlockwise"</option>
        </select>
      </label>
      <label class="field">
        <span>"Take-up straight"</span>
        <select value={@route.take_up} on.change={editor.take_up_in(value)}>
          for straight in 0..@route.corners.size {
            <option value="{straight}">{@route.straight_name(straight)}</option>
          }
        </select>
      </label>
      <label class="beside">
        <input
          type="checkbox"
          checked={@belt.is_filled}
          on.change={change(it => it.belt.is_filled = checked)}
        />
        "Fill the belt"
      </label>
      if not @belt.is_filled {
        <NumberField
          label="Plates on the belt"
          unit=""
          within={limits<PlateCount>}
          value={@belt.plates_wanted}
          on.change={change(it => it.belt.plates_wanted = value)}
        />
      }
    </div>
  </section>
}

pub view RoomSettings() {
  live room = editor.plan.room
  live counter = editor.plan.counter

  <section class="panel" aria-labelledby="room-heading">
    <header>
      <h2 id="room-heading">"Room"</h2>
      <button class="small" disabled={@room.doors.size == most_doors} on.click={editor.add_door()}>
        "Add a door"
      </button>
      <button
        class="small"
        disabled={@room.pillars.size == most_pillars}
        on.click={editor.add_pillar()}
      >
        "Add a pillar"
      </button>
    </header>
    <div class="fields">
      <NumberField
        label="Room width"
        within={limits<RoomSide>}
        value={@room.width}
        on.change={change(it => it.room.width = value)}
      />
      <NumberField
        label="Room depth"
        within={limits<RoomSide>}
        value={@room.depth}
        on.change={change(it => it.room.depth = value)}
      />
      <NumberField
        label="Seat width"
        within={limits<SeatWidth>}
        value={@counter.seat_width}
        on.change={change(it => it.counter.seat_width = value)}
      />
      <NumberField
        label="Counter depth"
        within={limits<CounterDepth>}
        value={@counter.depth}
        on.change={change(it => it.counter.depth = value)}
      />
      <NumberField
        label="Aisle width"
        within={limits<AisleWidth>}
        value={@room.aisle}
        on.change={change(it => it.room.aisle = value)}
      />
      if not @room.doors.is_empty() {
        <p class="hint beside">"Floor that can be reached is shaded."</p>
      }
    </div>
  </section>
}
