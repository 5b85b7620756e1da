<svg xmlns="http://www.w3.org/2000/svg" viewBox="0 0 16 16">
  <path fill="#333" d="M12 1l3 3-9 9-4 1 1-4z"/>
</svg>
