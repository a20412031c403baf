<svg xmlns="http://www.w3.org/2000/svg" viewBox="0 0 32 32">
  <path d="M16 1c3 5 5 7 5 10a5 5 0 0 1-10 0c0-3 2-5 5-10z" fill="#6cc4f0"/>
  <path d="M2 19h28l-3 9q-1 2-3 2H8q-2 0-3-2z" fill="#e08a5a"/>
</svg>
