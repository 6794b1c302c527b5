@media (width < 44rem) { small { display: block; font-weight: 400; } }
