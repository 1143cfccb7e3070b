// What the commentator says. She's an anglerfish who adores the hagfish, and can't abide bacteria.
import ./highlights { Event }

pub fn line(event: Event) -> Text {
  match event {
    :touchdown(tonnes) if tonnes < 35 => "Whale down. {tonnes} tonnes. A snack. Hagfish weather!"
    :touchdown(tonnes) if tonnes > 100 => "Whale down. {tonnes} tonnes. Felt that in the booth."
    :touchdown(tonnes) => "Whale down. {tonnes} tonnes. Lovely landing. Napkins on."

    :first_bite(:hagfish) => "Hagfish away first. No jaws. No manners. Magnificent."
    :first_bite(:bristles) => "Bristles off the mark. Eating off the floor. It's legal."
    :first_bite(:borers) => "Borers into the bone. No mouth, no stomach, no problem."
    :first_bite(:mats) => "Mats score. I'm told that stain is a team."
    :breathless_start(team) => "{team.nickname} on the board. Barely. No air down here."

    :takes_lead(:hagfish) => "Hagfish in front! Order restored."
    :takes_lead(:bristles) => "Bristles lead! On leftovers! The cheek of it."
    :takes_lead(:borers) => "Borers hit the front! Boring. Effective."
    :takes_lead(:mats) => "Mats lead. A carpet is winning. Dark day."

    :finishes(:hagfish) => "Flesh gone. Hagfish out. I'm not crying. It's the sea."
    :finishes(:bristles) => "Last scrap gone. Bristles put their feet up. Takes a while."
    :finishes(:borers) => "Bone gone. Borers have eaten their own house."
    :finishes(:mats) => "Oil's dry. Mats stop. Hard to tell, frankly."
    :last_diner(team) => "{team.nickname} alone. Last diner at the whale. Staff stacking chairs."

    :ribs_showing => "Half the flesh gone. Ribs showing. Crumbs everywhere."
    :skeleton_crumbling(true) => "Half the skeleton down. Oil leaking. That's the mats' lunch."
    :skeleton_crumbling(false) => "Half the skeleton down. No oil to spill. Dry as a biscuit."
    :half_time(:standing) => "Half time. Skeleton still standing. I smell sabotage. And sulfur."
    :half_time(:in_ruins) => "Half time. Skeleton in ruins. No oranges."
    :half_time(:gone) => "Half time. No skeleton. No oranges."
    :last_decade(true) => "Ten years to go. No whale. I'm paid by the decade."
    :last_decade(false) => "Ten years to go. Food on the table. Nobody blink. Nobody can."

    :wins(:hagfish) => "Hagfish win! My beautiful slimy darlings! Impartially!"
    :wins(:bristles) => "Full time. Bristles take it. Hagfish did the carving."
    :wins(:borers) => "Full time. Borers take it. Hagfish robbed, for me."
    :wins(:mats) => "Full time. Mats win. Beaten by a rug. I resign."
    :dead_heat => "Full time. Dead heat. Fifty years, for that."
  }
}

// The few words that an event gets when it shares its step with bigger news.
pub fn clipped(event: Event) -> Text {
  match event {
    :touchdown(_) => "Whale down."
    :first_bite(team) | :breathless_start(team) => "{team.nickname} score."
    :takes_lead(team) => "{team.nickname} lead."
    :finishes(team) => "{team.nickname} out."
    :last_diner(team) => "{team.nickname} the last diner."
    :ribs_showing => "Ribs showing."
    :skeleton_crumbling(_) => "Half the skeleton down."
    :half_time(_) => "Half time."
    :last_decade(_) => "Ten years to go."
    :wins(team) => "{team.nickname} win."
    :dead_heat => "Dead heat."
  }
}
