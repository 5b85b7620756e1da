<svg xmlns="http://www.w3.org/2000/svg" viewBox="0 0 16 16">
  <path fill="#c33" d="M15 0 6 8l3 3 7-10zM5 9c-3 0-2 5-5 6 5 1 8 0 8-3z"/>
</svg>
