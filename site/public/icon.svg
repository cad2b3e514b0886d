<svg xmlns="http://www.w3.org/2000/svg" viewBox="0 0 32 32">
  <rect width="32" height="32" rx="5" fill="#f3ead3"/>
  <path d="M4 28v-5h6v-6h6v-6h6V5h6v23h-5v-4a3 3 0 0 0-6 0v4z" fill="#c4432b"/>
</svg>
