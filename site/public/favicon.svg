<svg xmlns="http://www.w3.org/2000/svg" viewBox="0 0 32 32">
  <path d="M1 4h14v24l-7-7-7 7z" fill="#d6336c"/>
  <path d="M17 4h14v24l-7-7-7 7z" fill="#f5b81c"/>
</svg>
