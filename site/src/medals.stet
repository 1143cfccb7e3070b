// A medal on its ribbon.
import ./specials { Medal }

pub view Medallion(medal: Medal) {
  <span class="medal medal-{medal.name}">
    <svg viewBox="0 0 16 20" aria-hidden="true">
      <path d="M1 0h7v11Z" fill="var(--blue)"/>
      <path d="M15 0H8v11Z" fill="var(--pink)"/>
      <circle cx="8" cy="13" r="6.25"/>
    </svg>
    {medal.label}
  </span>
}
