// The choice of a permit to send for.
import icons { Icon }
import ../rules/offers { Offer }
import ../selection
import ../session
import ../words/figures
import ./emblem { Emblem }

// The focus starts on the sheet and not on a permit, so that a stray Enter spends no slip.
pub view Choice() {
  <section class="choice" aria-label="Send for a permit" tabindex="-1" autofocus>
    <h2>"Send for a permit"</h2>
    <div class="permits">
      for offer in offers.of(session.current) { <PermitButton offer={offer}/> }
    </div>
    <button class="close ghost" aria-label="Close the choice" on.click={selection.close_choice()}>
      <Icon name={icons.x}/>
    </button>
  </section>
}

view PermitButton(offer: Offer) {
  <button
    class="permit"
    data-permit={offer.permit.name}
    disabled={offer.sizes is none}
    on.click={session.expedite(offer.permit)}
    on.pointerenter={if not event.touch { selection.point_at(offer.permit) }}
    on.pointerleave={if not event.touch { selection.point_at(none) }}
    on.focus={selection.focus_on(offer.permit)}
    on.blur={selection.focus_on(none)}
  >
    <b style.background-color={emblem.color(offer.permit)}>
      <Emblem permit={offer.permit}/>
      {offer.permit.label}
    </b>
    <span class="left">"{offer.left} left"</span>
    if offer.sizes is some(sizes) {
      <span class="circle">"Circle " <strong>{figures.of(sizes)}</strong></span>
    }
  </button>
}
