.planner { max-width: none; --card-width: 26rem }
.date-fields { display: grid; grid-template-columns: repeat(auto-fit, minmax(9rem, 1fr)); gap: .75rem 1.25rem }
.planner > p { max-width: none }
