<svg xmlns="http://www.w3.org/2000/svg" viewBox="0 0 32 32">
  <rect y="3" width="32" height="24" rx="3" fill="#58211e"/>
  <rect x="3" y="6" width="26" height="18" rx="1" fill="#f9f2df"/>
  <path d="M6 11h6M6 15h6M6 19h6M21 11h5M21 15h5" stroke="#8d7d5e" stroke-width="1.5"/>
  <path d="M14.5 5h4v26l-2-2-2 2z" fill="#b23a2e"/>
</svg>
