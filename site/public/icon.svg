<svg xmlns="http://www.w3.org/2000/svg" viewBox="-36 -36 72 72">
  <rect x="-36" y="-36" width="72" height="72" rx="14" fill="#14506a"/>
  <path fill="#f0c36d" transform="rotate(45)" d="M0-33L1.2-19Q4.5-16 3.6-9Q9-12 15-10Q25-4 32 11Q22 3 14 1Q8 2 4.6 5Q4 12 5.5 21L0 24L-5.5 21Q-4 12-4.6 5Q-8 2-14 1Q-22 3-32 11Q-25-4-15-10Q-9-12-3.6-9Q-4.5-16-1.2-19Z"/>
</svg>
