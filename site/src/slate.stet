// The diver's slate, which has the round's conditions and the count so far.
import icons { Icon }

import ./commands
import ./conditions { are_divided, has_equal_groups, has_kinds_apart, has_mates_together }
import ./design { default_name }
import ./draft { max_curtains }
import ./fish { Kind, mates_in }
import ./fish_art { FishArt }
import ./game
import ./maker
import ./rounds { Round }
import ./shown

live wants_equal_counts = game.head_counts == :equal
live has_mates = not mates_in(game.school).is_empty()

// How many conditions a phone leaves room for. A draft's come and go, so it allows for all three.
pub live most_conditions = if game.is_making {
  3
} else {
  1 + [@wants_equal_counts, @has_mates].count(is_asked => is_asked)
}

pub view Slate() {
  <section class="slate" aria-label="The diver's slate">
    <hgroup>
      if game.playing is some(stage) {
        <p>
          match stage {
            :round(round) => "Round {round.number()} of {Round.all.size}"
            :open_water(_, _) => "In open water"
            :made(_) => "A made school"
          }
        </p>
        <h2 dir="auto">{stage.title()}</h2>
      } else {
        <p>"Your draft"</p>
        <input
          aria-label="The school's name"
          placeholder={default_name}
          autocomplete="off"
          value={maker.name}
          on.input={maker.rename(value)}
        />
      }
    </hgroup>
    if game.is_making { <CurtainsProvided/> }
    <Conditions/>
    <div hidden={shown.school.is_empty()}>
      <h3>"Sorted so far"</h3>
      <ul class="tallies">
        for kind in Kind.all {
          if shown.school.any(fish => fish.kind == kind) { <Tally kind={kind}/> }
        }
      </ul>
    </div>
  </section>
}

view CurtainsProvided() {
  <label class="provided">
    "Curtains provided"
    <select value={maker.draft.supply} on.change={commands.run(:provide(value))}>
      <option value="">"As laid"</option>
      for number in 1..=max_curtains { <option value="{number}">"{number}"</option> }
    </select>
  </label>
}

view Conditions() {
  live mixed = shown.compartments.count(compartment => compartment.is_mixed())
  live sizes = shown.compartments.map(compartment => compartment.fish.size).sorted()
  live pairs = mates_in(shown.school)
  live together = @pairs.count(((a, b)) => not are_divided(shown.curtains, a, b))

  <ul class="conditions">
    <Condition
      rule="One kind per compartment"
      is_met={has_kinds_apart(shown.school, shown.curtains)}
    >
      if @mixed == 0 { "None is mixed" } else { "{@mixed.with_noun("is", "are")} still mixed" }
    </Condition>
    if @wants_equal_counts {
      <Condition rule="Equal head counts" is_met={has_equal_groups(shown.school, shown.curtains)}>
        if @sizes.is_empty() {
          "No fish yet"
        } else {
          "Now {@sizes.map(size => "{size}").join(", ")}"
        }
      </Condition>
    }
    if @has_mates {
      <Condition
        rule="Mates stay together"
        is_met={has_mates_together(shown.school, shown.curtains)}
      >
        "{@together} of {@pairs.size} pairs"
      </Condition>
    }
  </ul>
}

view Condition(rule: Str, is_met: Bool, children: view()) {
  <li class="condition" class.met={is_met}>
    <span class="box" role="img" aria-label={if is_met { "Met" } else { "Not met" }}>
      if is_met { <Icon name={icons.check}/> }
    </span>
    <div><strong>{rule}</strong><small>children()</small></div>
  </li>
}

// A fish is sorted once it shares its compartment with no other kind.
view Tally(kind: Kind) {
  live total = shown.school.count(fish => fish.kind == kind)
  live sorted = shown.compartments.filter(it => not it.is_mixed()).sum(it => it.count_of(kind))

  <li class="tally {kind.name}">
    <svg viewBox="-30 -30 60 60" aria-hidden="true"><FishArt kind={kind}/></svg>
    <span class="name">{kind.name}</span>
    <span class="count">"{@sorted} of {@total}"</span>
    <span class="bar"><span style.width="{100 * @sorted / max(@total, 1)}%"></span></span>
  </li>
}
