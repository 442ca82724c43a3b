// The card for a partner's request.

import ../../share/dates { date_of }
import ../../src/lending { PartnerRequest }
import ./firm_screen { FirmCard }
import ./offer_form { Answer }
import ./wording { dates_text, short_day_text, weekday_text }

pub view PartnerRequestCard(request: PartnerRequest, today: Int) {
  <article class="card need" aria-label="{request.equipment} for {request.asker.name}">
    <div class="stack what">
      <hgroup>
        <h3>
          if request.still_needed > 0 { "{request.still_needed} × " }
          {request.equipment}
        </h3>
        <p>{dates_text(request.dates, today)}</p>
      </hgroup>
      <FirmCard firm={request.asker}/>
      if not request.note.is_blank() { <p class="note">{request.note}</p> }
      if request.already_lent > 0 {
        <span class="status success">"You've agreed to lend {request.already_lent} already"</span>
      }
    </div>
    <div class="stack answer">
      <p class="spare">"You can spare " <strong>{request.spare}</strong></p>
      <DayStrip request={request}/>
      <Answer request={request}/>
    </div>
  </article>
}

// A longer strip has no room for each day's figures.
const max_labeled_days = 12

// A bar for how many the firm has free on each day, so that it's plain which day sets the limit.
view DayStrip(request: PartnerRequest) {
  live days = request.free_by_day
  live highest = max(1, @days.max() else 1)
  live is_labeled = @days.size <= max_labeled_days

  <figure>
    <ol class="strip" class.dense={not @is_labeled} aria-label="Free on each day">
      for i, free in @days key i {
        day = request.dates.out_day() + i
        is_transport = i == 0 or i == @days.size - 1
        <li
          class.transport={is_transport}
          class.lowest={free == request.spare}
          data-tip="{short_day_text(day)}: {free} free"
        >
          if @is_labeled { <b>{free}</b> }
          <span class="well">
            <span class="bar" style.height="{free * 100 / @highest}%"></span>
          </span>
          if @is_labeled { <small>"{weekday_text(day)} {date_of(day).day}"</small> }
        </li>
      }
    </ol>
    if not @is_labeled {
      <small class="ends">
        <span>{short_day_text(request.dates.out_day())}</span>
        <span>{short_day_text(request.dates.back_day())}</span>
      </small>
    }
    <figcaption class="muted">
      "Free on your shelves each day. The striped days are for transport."
    </figcaption>
  </figure>
}
