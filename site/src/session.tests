// Whole games, played on the page and in the model side by side.
import random
import test_tabs { BrowserTab, css, in_row }
import ./playing { open_on_day, pick, seats_with, stored_save, text_of }
import ./rules/cards { Card, Permit }
import ./rules/model { Model }

with test_tabs

// The model has no seats, so `seats` remembers where each card first appeared, by its id.
data Sitting { tab: BrowserTab, model: Model, seats: Map<Int, Int> = Map() }

fn Sitting.new(number: FileNumber) -> Sitting {
  Sitting { tab: open_on_day(0, file: number), model: Model { deal: cards.shuffled(number) } }
}

fn Sitting.seat_of(self, card: Card) -> Int {
  @seats.get(card.id) else panic("the card was seated")
}

fn Sitting.seats_of(self, group: [Card]) -> List<Int> { group.map(card => @seat_of(card)).sorted() }

fn Sitting.draw(edit self, click_count: Int = 1) {
  if click_count == 1 { playing.draw(@tab) } else { playing.draw_in_run(@tab, click_count) }
  expect @model.draw()
  @seat_newest()
}

fn Sitting.seat_newest(edit self) {
  newest = @model.deal[@model.day - 1]
  taken = @seats_of(@model.waiting.filter(card => card != newest))
  others = seats_with(@tab, ".paper").filter(seat => not taken.has(seat))
  expect others.size == 1
  @seats[newest.id] = others[0]
}

// Stamps only a circle that's about to lose a card or can't grow, so that large ones come up.
fn Sitting.move_patiently(edit self) {
  largest = @model.largest()
  is_at_risk = largest.any(card => @model.days_left(card) == 1)
  if is_at_risk or largest.size == 9 or @model.day == 48 {
    playing.stamp(@tab)
    expect @model.stamp(largest.map(card => card.id))
  } else if @model.can_draw() {
    @draw()
  } else {
    spare = copy @model.waiting.filter(card => not largest.has(card))[0]
    playing.shred(@tab, @seat_of(spare))
    expect @model.shred(spare.id)
  }
}

fn Sitting.check_desk(self) {
  (tab, waiting, largest) = (@tab, @model.waiting, @model.largest())
  expect seats_with(tab, ".paper") == @seats_of(waiting)
  expect seats_with(tab, ".in-circle") == @seats_of(largest)
  expect seats_with(tab, "[aria-label$='in the circle']") == @seats_of(largest)
  expect tab.count(css(".blotter > svg .tape")) == largest.sum(card => card.demands.size)

  var printed = List<Text>()
  for card in waiting.sorted_by(card => @seat_of(card)) {
    days = @model.days_left(card)
    printed.push(card.grant.label)
    for demand in card.demands { printed.push(demand.label) }
    printed.push(if days == 1 { "Last day" } else { "{days} days" })
  }

  expect tab.texts(css(".paper b")) == printed
}

fn Sitting.check_controls(self) {
  expect text_of(@tab, "#day, #score") == "{@model.day} of 48 | {@model.score().with_commas()}"
  expect text_of(@tab, "#slips") == "{@model.slips}"
  expect @tab.is_enabled(css("#draw")) == @model.can_draw()
  expect @tab.is_enabled(css("#expedite")) == @model.can_expedite()
  expect @tab.count(css(".shred")) == if @model.can_shred() { 9 } else { 0 }
  expect @tab.count(css(".certificate")) == if @model.is_over() { 1 } else { 0 }
  @check_stamp_button(@model.largest(), refusal: "No circle")
}

fn Sitting.check_stamp_button(self, group: [Card], refusal: Str = "Check your picks") {
  is_circle = model.is_circle(group)
  expect @tab.is_enabled(css("#stamp")) == is_circle
  label = "Stamp {group.size} | {model.points(group.size)} points"
  expect text_of(@tab, "#stamp b, #stamp small")
    == if is_circle { label } else { "Stamp | {refusal}" }
}

test "after every move of a game, the page shows the model's desk and its largest circle" {
  set_time_limit(240s)
  var sizes = Set<Int>()
  for number in [13, 14] {
    var sitting = Sitting(number)
    while not sitting.model.is_over() {
      sitting.move_patiently()
      sitting.check_desk()
      sitting.check_controls()
    }

    for rival in clerks.rivals(number) {
      row = sitting.tab.texts(in_row(rival.clerk.title, css("strong")))
      expect row == [rival.finished.score().with_commas()]
    }

    for size in sitting.model.stamped_sizes { sizes.add(size) }
    sitting.tab.close()
  }

  // The files were chosen so that a circle of every size is highlighted and stamped.
  for size in 2..=9 { expect sizes.has(size) }
}

fn Sitting.check_choice(self) {
  var printed = List<Text>()
  for permit in Permit.all {
    sizes = @model.sizes_after(permit)
    printed.push("{sizes.size} left")
    most = sizes.last() else continue
    printed.push(if sizes[0] == most { "Circle {most}" } else { "Circle {sizes[0]} to {most}" })
  }

  expect @tab.texts(css(".permit span")) == printed
}

// Points at each permit in turn, with a card picked.
fn Sitting.check_tags(self) {
  (before, picked_seat) = (stored_save(@tab), @seat_of(@model.waiting[0]))
  pick(@tab, picked_seat)
  for permit in Permit.all {
    playing.point_at(@tab, permit)
    expect seats_with(@tab, ".tag") == @seats_of(@model.tagged_by(permit))
  }

  expect seats_with(@tab, "[aria-pressed='true']") == [picked_seat]
  expect stored_save(@tab) == before
  @check_desk()
}

fn Sitting.check_sheets(self) {
  (newest, tray) = (@model.deal[@model.day - 1], @model.deal[@model.day..])
  expect text_of(@tab, ".memo small") == "Form {newest.id + 1}-B"
  expect @tab.texts(css(".tally b"))
    == Permit.all.map(permit => "{tray.count(card => card.grant == permit)}")
  if not @model.can_draw() { return }
  today = @model.largest().size
  grows = Permit.all.sum(permit => @model.sizes_after(permit).count(size => size > today))
  expect text_of(@tab, ".forecast b.grows") == "{grows} of {tray.size}"
}

test "in a game that spends every slip, the choice and the sheets follow the cards that were drawn" {
  set_time_limit(240s)
  var sitting = Sitting(14)
  while not sitting.model.is_over() {
    if sitting.model.can_expedite() and sitting.model.waiting.size >= 6 {
      playing.open_choice(sitting.tab)
      sitting.check_choice()
      sitting.check_tags()
      last_permit = sitting.model.deal[47].grant
      playing.choose(sitting.tab, last_permit)
      expect sitting.model.expedite(last_permit)
      sitting.seat_newest()
    } else {
      sitting.move_patiently()
    }

    sitting.check_desk()
    sitting.check_controls()
    sitting.check_sheets()
  }

  test_tabs.wait(2s)
  expect text_of(sitting.tab, ".spent") == "{sitting.model.slips_spent} express slips spent"
  expect sitting.model.slips_spent >= 3
}

test "in any file, picked cards can be stamped just when the model says so" (
  number: FileNumber,
  seed: u32,
) {
  set_time_limit(240s)
  var sitting = Sitting(number), rng = random.new(seed)
  for _ in 0..9 { sitting.draw() }
  circles = sitting.model.circles()
  var group = sitting.model.waiting.filter(_ => rng.below(2) == 0)
  if not circles.is_empty() and rng.below(4) > 0 { group = circles[rng.below(circles.size)] }
  if group.is_empty() { return }

  for index, card in group {
    pick(sitting.tab, sitting.seat_of(card))
    sitting.check_stamp_button(group[..index + 1])
  }

  sitting.check_desk()
  sitting.tab.press("s")
  if not sitting.model.stamp(group.map(card => card.id)) { sitting.tab.click("Put back") }
  sitting.check_desk()
  sitting.check_controls()
}

test "a run of clicks on Draw stops just where it would expire a lit card" {
  set_time_limit(240s)
  var sitting = Sitting(each(1..=9)), click_count = 0
  for _ in 0..16 {
    if sitting.model.can_shred() { sitting.move_patiently() }
    var tomorrow = copy sitting.model
    expect tomorrow.draw()
    click_count += 1
    if sitting.model.largest().any(card => not tomorrow.waiting.has(card)) {
      playing.draw_in_run(sitting.tab, click_count)
      expect text_of(sitting.tab, "#day") == "{sitting.model.day} of 48"
      click_count = 1
    }

    sitting.draw(click_count: click_count)
    expect text_of(sitting.tab, "#day") == "{tomorrow.day} of 48"
  }
}
