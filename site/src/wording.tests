test "a company's name gives the size of its groups" {
  company = each(Company.small_groups, Company.shoals, Company.school)
  expect name_of(company).ends_with(" of {company.group_size}")
  expect Company.lone.group_size == 1
}
