// The measurements that the owner enters.
import ../editor { change }
import ../rules/belt { Direction }
import ../rules/plan { most_doors, most_pillars }
import ./field { Field }

pub view BeltSettings() {
  live belt = editor.plan.belt
  live route = editor.plan.route

  <section class="panel" aria-labelledby="belt-heading">
    <h2 id="belt-heading">"Belt and plates"</h2>
    <div class="fields">
      <Field label="Plate size">
        <input
          type="number"
          placeholder="Number"
          min="100"
          max="300"
          value={@belt.plate}
          on.change={change(it => it.belt.plate = value)}
        />
      </Field>
      <Field label="Least gap">
        <input
          type="number"
          placeholder="Number"
          min="1"
          max="50"
          value={@belt.gap}
          on.change={change(it => it.belt.gap = value)}
        />
      </Field>
      <Field label="Link length">
        <input
          type="number"
          placeholder="Number"
          step="0.01"
          min="20"
          max="200"
          value={@belt.link}
          on.change={change(it => it.belt.link = value)}
        />
      </Field>
      <Field label="Belt speed" unit="mm/s">
        <input
          type="number"
          placeholder="Number"
          min="10"
          max="300"
          value={@belt.speed}
          on.change={change(it => it.belt.speed = value)}
        />
      </Field>
      <Field label="Fresh for" unit="min">
        <input
          type="number"
          placeholder="Number"
          min="1"
          max="240"
          value={@belt.fresh_for}
          on.change={change(it => it.belt.fresh_for = value)}
        />
      </Field>
      <label class="field">
        <span>"Direction"</span>
        <select value={@belt.direction} on.change={change(it => it.belt.direction = value)}>
          <option value={Direction.clockwise.name}>"Clockwise"</option>
          <option value={Direction.anticlockwise.name}>"Anticlockwise"</option>
        </select>
      </label>
      <label class="field">
        <span>"Take-up straight"</span>
        <select value={@route.take_up} on.change={editor.take_up_in(value)}>
          for straight in 0..@route.corners.size {
            <option value="{straight}">{@route.straight_name(straight)}</option>
          }
        </select>
      </label>
      <label class="beside">
        <input
          type="checkbox"
          checked={@belt.is_filled}
          on.change={change(it => it.belt.is_filled = checked)}
        />
        "Fill the belt"
      </label>
      if not @belt.is_filled {
        <Field label="Plates on the belt" unit="">
          <input
            type="number"
            placeholder="Number"
            min="1"
            max="2000"
            value={@belt.plates_wanted}
            on.change={change(it => it.belt.plates_wanted = value)}
          />
        </Field>
      }
    </div>
  </section>
}

pub view RoomSettings() {
  live room = editor.plan.room
  live counter = editor.plan.counter

  <section class="panel" aria-labelledby="room-heading">
    <header>
      <h2 id="room-heading">"Room"</h2>
      <button class="small" disabled={@room.doors.size == most_doors} on.click={editor.add_door()}>
        "Add a door"
      </button>
      <button
        class="small"
        disabled={@room.pillars.size == most_pillars}
        on.click={editor.add_pillar()}
      >
        "Add a pillar"
      </button>
    </header>
    <div class="fields">
      <Field label="Room width">
        <input
          type="number"
          placeholder="Number"
          min="3000"
          max="20000"
          value={@room.width}
          on.change={change(it => it.room.width = value)}
        />
      </Field>
      <Field label="Room depth">
        <input
          type="number"
          placeholder="Number"
          min="3000"
          max="20000"
          value={@room.depth}
          on.change={change(it => it.room.depth = value)}
        />
      </Field>
      <Field label="Seat width">
        <input
          type="number"
          placeholder="Number"
          min="500"
          max="1200"
          value={@counter.seat_width}
          on.change={change(it => it.counter.seat_width = value)}
        />
      </Field>
      <Field label="Counter depth">
        <input
          type="number"
          placeholder="Number"
          min="300"
          max="800"
          value={@counter.depth}
          on.change={change(it => it.counter.depth = value)}
        />
      </Field>
      <Field label="Aisle width">
        <input
          type="number"
          placeholder="Number"
          min="450"
          max="1200"
          value={@room.aisle}
          on.change={change(it => it.room.aisle = value)}
        />
      </Field>
      if not @room.doors.is_empty() {
        <p class="hint beside">"Floor that can be reached is shaded."</p>
      }
    </div>
  </section>
}
