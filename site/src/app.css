.page { max-width: 1560px; margin: 0 auto; padding: 0 20px 20px; }
.plan-holder { width: 220px; }
