// The sushi. Each dish is drawn on a plate that's 100 across, and scaled to the owner's plates.
pub type Dish = salmon | tuna | egg | cucumber_roll | roe | prawn | mackerel

// Chefs put out a few of a kind at a time.
pub fn dish_on(plate: Int) -> Dish { Dish.all[plate / 3 % Dish.all.size] }

pub view Dishes(plate: Int) {
  <defs>
    for dish in Dish.all {
      <g id="dish-{dish.name}" class="dish {dish.name}" transform="scale({F64(plate) / 100.0})">
        <circle class="rim" r="50"/>
        <circle class="well" r="40"/>
        <g transform="translate(0 -15)"><Piece dish={dish}/></g>
        <g transform="translate(0 15)"><Piece dish={dish}/></g>
      </g>
    }
  </defs>
}

view Piece(dish: Dish) {
  match dish {
    :cucumber_roll => {
      <circle class="nori" r="15"/>
      <circle class="well" r="11"/>
      <circle class="topping" r="6"/>
    }
    :roe => {
      <rect class="nori" x="-27" y="-13" width="54" height="26" rx="13"/>
      <path class="beads" d="M -16 -3 h 0 M -7 4 h 0 M 1 -4 h 0 M 9 4 h 0 M 17 -2 h 0"/>
    }
    :egg => {
      <rect class="topping" x="-29" y="-12" width="58" height="24" rx="4"/>
      <rect class="nori" x="-6" y="-13" width="12" height="26"/>
    }
    else => {
      <rect class="topping" x="-31" y="-12" width="62" height="24" rx="11"/>
      <path class="grain" d="M -18 9 l 7 -18 M -4 9 l 7 -18 M 10 9 l 7 -18"/>
    }
  }
}
