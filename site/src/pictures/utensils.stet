// The utensils from above, each centered on the origin and lying east to west.
import ../rules/nights { Utensil }
import ../rules/pieces { Piece }
import ./svg { place }

pub fn placement(piece: Piece) -> Text { place(piece.center(), degrees: F64(piece.angle)) }

pub view UtensilPicture(utensil: Utensil) {
  <g stroke="#6b4523" stroke-width="2" stroke-linejoin="round">
    match utensil {
      :spoon => {
        <path d="M-22-6h62l12 6-12 6h-62z" fill="#e3b273"/>
        <ellipse cx="-40" rx="26" ry="19" fill="#e3b273"/>
        <ellipse cx="-41" rx="18" ry="12" fill="#c38d4e" stroke="none"/>
        <path d="M8-3l4 3-4 3M20-3l4 3-4 3M32-3l4 3-4 3" fill="none" stroke-width="1.5"/>
      }
      :board => {
        <rect x="-66" y="-9" width="132" height="18" rx="5" fill="#c9884f"/>
        <path d="M-58-3q30 3 52 0t46 1M-52 4q40-3 84 0" fill="none" stroke-width="1" opacity="0.6"/>
        <circle cx="55" r="3.5" fill="#20263b"/>
      }
      :pin => {
        <rect x="-62" y="-5" width="124" height="10" rx="5" fill="#c4553f"/>
        <rect x="-42" y="-13" width="84" height="26" rx="6" fill="#f0d9ab"/>
        <path d="M-35-6h70" stroke="#fff7e2" stroke-width="4" stroke-linecap="round"/>
        <path d="M-37 8h74" stroke="#d1b27b" stroke-width="4" stroke-linecap="round"/>
      }
      :towel => {
        <rect x="-48" y="-31" width="96" height="62" rx="12" fill="#ece6d8" stroke="#a9a18d"/>
        <path
          d="M-28-30v60M0-30v60M28-30v60M-47-14h94M-47 14h94"
          stroke="#c4553f77"
          stroke-width="9"
        />
      }
    }
  </g>
}
