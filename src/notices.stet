// What campers are told of rangers' changes to their bookings.
import format
import json { Json }
import time { Date }
import server/members
import ./nights { dates }
import ./state { Notice }

data NoticeView is Json {
  id: Text,
  kind: Text,
  booking: Text,
  site: Text,
  reason: Text,
  nights: List<Date>,
}

fn view(notice: Notice) -> NoticeView {
  NoticeView {
    id: notice.id,
    kind: match notice.kind {
      :canceled => "canceled"
    },
    booking: notice.booking,
    site: notice.site,
    reason: notice.reason,
    nights: dates(notice.nights?.nights() else []),
  }
}

pub data CamperNotice is Json { camper: Text, ranger: Text, notice: format.Flat<NoticeView> }

pub fn view_for_rangers(accounts: members.Members, camper: Str, notice: Notice) -> CamperNotice {
  CamperNotice {
    camper: name_of(accounts, camper),
    ranger: name_of(accounts, notice.ranger),
    notice: format.Flat(view(notice)),
  }
}

fn name_of(accounts: members.Members, id: Str) -> Text {
  accounts.get(id)?.name else panic("accounts are never deleted")
}
