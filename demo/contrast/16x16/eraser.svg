<svg xmlns="http://www.w3.org/2000/svg" viewBox="0 0 16 16">
  <path fill="#ff0" d="M9 2l6 5-6 7H4l-3-3z"/>
</svg>
