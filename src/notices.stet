// The routes for notices, which tell campers what rangers have done to their bookings.
import format
import json { Json }
import time { Date }
import server/http { Request, SignedIn, Staff }
import server/members
import server/verbs { Verbs }
import ./access
import ./accounts { account_name }
import ./inputs { PageSize }
import ./nights { dates }
import ./state { database, Notice }

pub fn add_routes(edit router: http.Router<Text>) {
  router.read("GET /notices", list_own)
  router.read("GET /all-notices", list_all)
}

data NoticeView is Json {
  id: Text,
  kind: Text,
  booking: Text,
  site: Text,
  reason: Text,
  nights: List<Date>,
  new_site: Text?,
  new_booking: Text?,
  begun_nights: List<Date>?,
}

fn view(notice: Notice) -> NoticeView {
  NoticeView {
    id: notice.id,
    kind: match notice.kind {
      :moved(_) => "moved"
      :canceled => "canceled"
      :closed(_) => "closed"
    },
    booking: notice.booking,
    site: notice.site,
    reason: notice.reason,
    nights: dates(notice.nights?.nights() else []),
    new_site: notice.kind.new_site(),
    new_booking: notice.new_booking,
    begun_nights: if notice.kind is :closed(some(begun)) { dates(begun.nights()) } else { none },
  }
}

pub data CamperNotice is Json { camper: Text, ranger: Text, notice: format.Flat<NoticeView> }

pub fn view_for_rangers(accounts: members.Members, camper: Str, notice: Notice) -> CamperNotice {
  CamperNotice {
    camper: account_name(accounts, camper),
    ranger: account_name(accounts, notice.ranger),
    notice: format.Flat(view(notice)),
  }
}

data ListQuery is http.Query { from: Text = "", limit: PageSize = 50 }
data OwnNotices is Json { notices: List<NoticeView>, next: Text? }
data AllNotices is Json { notices: List<CamperNotice>, next: Text? }

fn list_own(caller: SignedIn<Text>, request: Request, query: ListQuery) -> OwnNotices {
  database.read(request, state => {
    camper = access.camper_for(caller)
    rows = state.notices.all().under(camper.id()).reversed()
    page = rows.page(query.from, query.limit, (_, stored) => view(camper.read(stored)))
    OwnNotices { notices: page.items, next: page.next }
  })
}

fn list_all(ranger: Staff<Text>, query: ListQuery) -> AllNotices {
  // The accounts are read last, so that every notice's camper and ranger are among them.
  state = database.state()
  accounts = database.members()
  rows = state.notices.all_by(it => it.position).reversed()
  page = rows.page(query.from, query.limit, ((camper, _), stored) => {
    view_for_rangers(accounts, camper, access.read_as_ranger(ranger, stored))
  })

  AllNotices { notices: page.items, next: page.next }
}
