// The fields for a place and a length, which a step and a slot both have.
import editing { Draft }
import icons { Icon }
import ../../share/place_and_length { Minutes, Place }
import ./chip { Chip }
import ./layout { Field }
import ./words

pub view PlaceIcon(place: Place) {
  <Icon name={if place is :home { icons.house } else { icons.shopping_bag }}/>
}

// In a form that has several of these, each needs its own `group`.
pub view PlaceField(legend: Str, edit place: Draft<Place>, group: Str = "only") {
  <fieldset class="places">
    <legend>{legend}</legend>
    for choice in Place.all {
      <label class="place-{choice.name}">
        <input type="radio" name="place-{group}" value={choice} checked={edit @place} required/>
        <PlaceIcon place={choice}/>
        {words.capitalized(choice.label)}
      </label>
    }
  </fieldset>
}

pub view MinutesField(edit minutes: Draft<Minutes>, usual: [Minutes]) {
  <div class="with-picks">
    <Field label="Minutes" inputmode="numeric" value={edit @minutes} required autocomplete="off"/>
    <div class="quick-picks">
      for length in usual {
        <Chip is_chosen={@minutes.value() == length} on.click={@minutes.set(length)}>
          {words.length(length)}
        </Chip>
      }
    </div>
  </div>
}
