<svg xmlns="http://www.w3.org/2000/svg" viewBox="0 0 32 32">
  <rect width="32" height="32" rx="6" fill="#c8322f"/>
  <path d="M10 0v32M0 22h32" stroke="#1f4b5a" stroke-width="9" opacity="0.6"/>
  <circle cx="17" cy="15" r="10" fill="#8fc357" stroke="#24401c"/>
  <circle cx="20" cy="14" r="6" fill="#f8e9a8"/>
  <circle cx="21.5" cy="13.5" r="3.5" fill="#15120e"/>
</svg>
