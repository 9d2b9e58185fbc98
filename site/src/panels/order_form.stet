// The form for a new order, with its quote.
import browser
import widgets/dialog
import ../rules/calendar
import ../rules/draft
import ../rules/quoting { Quote }
import ../state/ordering { Offer }
import ../state/session
import ../words

pub view OrderForm() {
  <dialog.Dialog class="new-order" aria-labelledby="new-order-title" on.close={ordering.close()}>
    <h2 id="new-order-title">"New order"</h2>
    if session.shop.limit_reached() is some(limit) {
      <p class="notice is-warning limit" role="alert">{words.limit(limit)}</p>
      <footer><button on.click={ordering.close()}>"Close"</button></footer>
    } else {
      <Form offer={ordering.offer}/>
    }
  </dialog.Dialog>
}

view Form(offer: Offer) {
  <form on.submit={ordering.submit(offer)}>
    <Fields/>
    <section class="offer" aria-label="Quote" tabindex="-1">
      <div role="status"><Answer offer={offer}/></div>
      <footer>
        <button type="button" on.click={ordering.close()}>"Close"</button>
        if offer is :quoted(quote) {
          if quote.trial.harms.is_empty() {
            <button class="primary">"Accept it"</button>
          } else {
            <AcceptAnyway quote={quote}/>
          }
        }
      </footer>
    </section>
  </form>
}

view AcceptAnyway(quote: Quote) {
  <button type="button" class="danger" on.click={ordering.accept_anyway(quote)}>
    "Accept it anyway"
  </button>
}

view Fields() {
  <div class="fields">
    <NameField
      id="customer"
      label="Customer"
      text={ordering.typed.customer}
      autofocus={true}
      on.input={ordering.fill_in(it => it.customer = copy value)}
    />
    <NameField
      id="product"
      label="Product"
      text={ordering.typed.product}
      on.input={ordering.fill_in(it => it.product = copy value)}
    />
    <label>
      "Width"
      <select
        value={ordering.typed.diameter}
        on.change={ordering.fill_in(it => it.diameter = value)}
      >
        for meters in 2..=4 { <option value="{meters}">"{meters} m"</option> }
      </select>
    </label>
    <label>
      "Height"
      <select value={ordering.typed.height} on.change={ordering.fill_in(it => it.height = value)}>
        for meters in 3..=8 { <option value="{meters}">"{meters} m"</option> }
      </select>
    </label>
    <DateField/>
  </div>
}

view NameField(id: Literal, label: Str, text: Text, on.input: Text, autofocus: Bool = false) {
  // A form that has only just opened has no mistakes in it.
  var is_touched = false
  live is_bad = @is_touched and not draft.is_a_name(text)

  <div class="field">
    <label>
      {label}
      <input
        autocomplete="off"
        autofocus={autofocus}
        aria-required="true"
        aria-invalid={@is_bad}
        aria-describedby="{id}-problem"
        value={text}
        on.input={
          @is_touched = true
          on.input(value)
        }
        on.blur={@is_touched = true}
      />
    </label>
    <small id="{id}-problem" class="problem danger">
      if @is_bad { "The {id} needs 1 to {draft.longest_name} characters." }
    </small>
  </div>
}

view DateField() {
  (first, last) = (ordering.today, draft.last_day(ordering.today))
  is_bad = ordering.request is none

  // A weekend counts as the Friday before, so the picker runs to the eve of the next working day.
  last_date = calendar.full_date(last + 1)?.plus_days(-1)

  // The browser sends no input event until a date is whole, so this listens to the keys too.
  <div class="field">
    <label>
      "Wanted by (optional)"
      <input
        id="wanted"
        type="date"
        min={calendar.full_date(first).map(date => "{date}")}
        max={last_date.map(date => "{date}")}
        aria-invalid={is_bad}
        aria-describedby="wanted-problem"
        on.mount={read_date()}
        on.input={read_date()}
        on.keyup={read_date()}
        on.blur={read_date()}
      />
    </label>
    <small id="wanted-problem" class="problem danger">
      if is_bad {
        "Give a date from {calendar.date(first)} to {calendar.date(last)}, or none."
      }
    </small>
  </div>
}

fn read_date() {
  field = document.get_element_by_id("wanted")?.as<HTMLInputElement>() else panic("it's drawn")
  (text, is_half_typed) = (field.value, field.validity.bad_input)
  ordering.fill_in(it => (it.wanted, it.is_wanted_half_typed) = (copy text, is_half_typed))
}

view Answer(offer: Offer) {
  match offer {
    :bad_fields => <p class="muted">
      "A quote needs a customer, a product, and a good date or none."
    </p>
    :pending => <p class="muted">"Working out the dates…"</p>
    :no_place => <p class="notice is-bad">
      "There's no quote. Wherever this order went in the book, some order would have no date."
    </p>
    :quoted(quote) => <Terms quote={quote}/>
  }
}

view Terms(quote: Quote) {
  trial = quote.trial
  missed_day = if ordering.request?.wanted_day is some(day) and day < quote.promise {
    some(day)
  } else {
    none
  }

  <div class="notice terms {if trial.harms.is_empty() and missed_day is none { "is-good" } else { "is-warning" }}">
    if missed_day is some(day) {
      <p>
        <strong>
          "It can't ship by {calendar.date(day)}. The earliest is {calendar.date(quote.promise)}."
        </strong>
      </p>
    }
    <dl>
      <div>
        <dt>"Place"</dt><dd>{words.place_in_book(session.shop.priority.get(trial.position))}</dd>
      </div>
      <div><dt>"Ships"</dt><dd>{calendar.date(trial.ship_day)}</dd></div>
      <div><dt>"Promise"</dt><dd>{calendar.date(quote.promise)}</dd></div>
    </dl>
    if trial.harms.is_empty() {
      <p>"It harms no other promise."</p>
    } else {
      <ul aria-label="Harmed orders">
        for harm in trial.harms key harm.id { <li>{words.harm(harm)}</li> }
      </ul>
    }
  </div>
}
