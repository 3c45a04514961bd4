# School staffing allotments

An HTTP service that turns enrollment into each school's allowance of staff positions, and checks hires, split assignments and midyear vacancies against it.
