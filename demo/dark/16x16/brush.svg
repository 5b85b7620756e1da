<svg xmlns="http://www.w3.org/2000/svg" viewBox="0 0 16 16">
  <path fill="#c33" d="M14 1 7 8l2 2 6-8zM6 9c-3 0-2 4-5 5 4 1 7 0 7-3z"/>
</svg>
