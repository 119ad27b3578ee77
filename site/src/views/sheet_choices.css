.sheet-choices { display: grid; grid-template-columns: repeat(auto-fit, minmax(min(13rem, 100%), 1fr)); gap: 0.25rem 1rem; }
strong, small { grid-column: 1 / -1; overflow-wrap: anywhere; }
select { min-width: 0; text-overflow: ellipsis; }
