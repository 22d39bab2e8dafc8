<svg xmlns="http://www.w3.org/2000/svg" viewBox="-26 -26 52 52">
  <circle r="26" fill="#053a72"/>
  <path d="M-9 0-20-9q3 9 0 18Z" fill="#fff0bd"/>
  <path d="M21 1C19-19-6-22-12-2V2C-6 21 17 19 21 1Z" fill="#ffcb47"/>
  <circle cx="13" cy="-3" r="2.5" fill="#0a2233"/>
</svg>
