<svg xmlns="http://www.w3.org/2000/svg" viewBox="0 0 32 32" fill="#b5372b">
  <path d="M16 15c6 0 13 13 5 13l-5-1-5 1c-8 0-1-13 5-13z"/>
  <circle cx="5" cy="15" r="3.5"/><circle cx="11.5" cy="8" r="4"/>
  <circle cx="20.5" cy="8" r="4"/><circle cx="27" cy="15" r="3.5"/>
</svg>
