<svg xmlns="http://www.w3.org/2000/svg" viewBox="-24 -5 48 48">
  <rect x="-24" y="-5" width="48" height="48" rx="10" fill="#13243d"/>
  <circle cy="4" r="3" fill="none" stroke="#ffc94d" stroke-width="2"/>
  <circle cy="35" r="4" fill="#b9821f"/>
  <path d="M-18 34C-8 26-15 6 0 6S8 26 18 34Z" fill="#ffc94d"/>
</svg>
