// Each permit's picture and color.
import icons { Icon }
import ../rules/cards { Permit }

pub table color(permit: Permit) -> Literal {
  :dog    => "#a8530f"
  :fence  => "#4c7420"
  :hole   => "#5d4433"
  :moat   => "#1c66a6"
  :castle => "#4d5868"
  :ghost  => "#7049a8"
  :party  => "#b32d70"
  :noise  => "#0d7470"
}

table picture(permit: Permit) -> icons.Drawing {
  :dog    => icons.dog
  :fence  => icons.fence
  :hole   => icons.shovel
  :moat   => icons.waves
  :castle => icons.castle
  :ghost  => icons.ghost
  :party  => icons.party_popper
  :noise  => icons.megaphone
}

pub view Emblem(permit: Permit, ...svg) {<Icon name={picture(permit)} .../>}
