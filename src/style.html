<style>
  body { font: 16px/1.5 system-ui, sans-serif; color: #1c2430; max-width: 76rem; margin: 0 auto; padding: 0 1rem 3rem; }
  header { display: flex; justify-content: space-between; align-items: center; padding: .75rem 0; border-bottom: 1px solid #ccd3dc; }
  header a { font-weight: 600; color: inherit; text-decoration: none; }
  a { color: #0b57b0; }
  table { border-collapse: collapse; width: 100%; font-variant-numeric: tabular-nums; }
  th, td { padding: .4rem .6rem; text-align: left; vertical-align: top; border-bottom: 1px solid #e1e6ec; }
  thead th { vertical-align: bottom; border-bottom: 2px solid #ccd3dc; }
  .number { text-align: right; }
  small { display: block; font-weight: 400; color: #56616f; }
  tfoot { font-weight: 600; }
  .summary { font-size: 1.2rem; }
  .pass, .fail, .flag { padding: .1rem .5rem; border-radius: .25rem; }
  .pass { color: #0d5526; background: #d8f3df; }
  .fail { color: #8f1414; background: #fde0e0; }
  .at-fault { background: #fde0e0; font-weight: 600; }
  .reason { display: block; font-size: smaller; color: #8f1414; }
  .flag { color: #5f4300; background: #fdf0c4; }
  label { display: block; margin: .6rem 0; }
  label input { display: block; width: 18rem; max-width: 100%; }
  label input[type=checkbox] { display: inline; width: auto; }
  fieldset, details { margin: 1rem 0; max-width: 30rem; }
  .mistakes { max-width: 44rem; padding: .5rem 1rem; color: #8f1414; background: #fde0e0; border-radius: .25rem; }
  .entries { width: auto; }
  .entries td { white-space: pre-wrap; }
  input, button { font: inherit; padding: .25rem .6rem; }
  @media print { header, .actions { display: none; } }
</style>
